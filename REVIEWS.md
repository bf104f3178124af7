# Reviews

The four bugs below have since been fixed, and a copy that's cut and pasted back keeps its changes.
The other points stand.

## 2027-01-09, at 838b785

I drove the built page in Chromium with real keys, clicks and a clipboard. I tried odd endings,
decimals and abbreviations, dialogue, five kinds of file, two tabs (one frozen, and one gone back
to), phone screens, and whole-text edits at 5,000 to 100,000 words. About 4,000 random steps of
pasting, rewriting, Undo, putting back and reloading lost no chapter and caused no panic. On 60,000
random pairs of texts, putting back the changes always led to the original. I didn't fill the
storage, or try another browser.

### Bugs

**1. Ctrl+Z in the editor puts one sentence's text into another, and saves it.**

- Input: paste `It was late. Nobody came. We left.`, and click the first sentence under "Text".
  Press Ctrl+A and Backspace, choose "Next sentence", and press Ctrl+Z.
- Right: the deleted sentence comes back in its own place, or nothing happens. README.md says that
  Undo takes back one sentence, and that a rewrite changes only its own.
- Seen: the chapter is `Nobody came.It was late. We left.`, also after a reload. The sentences have
  changed places, and "came.It" is one word.
- Clicking `We left.` in place of "Next sentence" gives `Nobody came. We left.It was late.` Choosing
  "Revert" there gives `It was late.It was late. Nobody came. We left.` In the dialog, typing
  `Junk.`, clearing it, choosing "Edit the current text" and pressing Ctrl+Z adds `Junk.` to the copy.
- It didn't happen after "Done", or after typing a few letters and moving on.

**2. Close up, the lower part of a very long sentence can't be seen.** It takes thousands of words
with no full stop, as in a dictated draft, so it's rare.

- Input: at 1280 by 800, paste `and the rain came down` 1,000 times, with spaces between. Zoom in
  all the way, scroll down to about word 4,000, and move the slider from end to end.
- Right: the strand comes into view. README.md says that all of every strand can be reached close up.
- Seen: no strand is painted, wherever the slider is, there or at the tip. It's painted at word
  3,000, and in Show all. The sample's words, in small letters with no punctuation and ten times
  over, vanish too, here and at 390 by 800.

### For the owner to decide

Each of these follows a rule in README.md, or isn't ruled out by one, but could hurt a writer.

1. **Emptying the dialog's field for a moment drops the list of changes.** Rewrite a sentence, choose
   "Edit the current text", select all and cut, paste it back, add a word, and grow it. "Changes"
   says "No changes.", with no warning. Backspace and Ctrl+Z do the same. The old list is only with
   the earlier chapter in the dialog. The other way round, a new chapter that's pasted over the whole
   copy keeps the old one's original, and is listed as changed throughout.
2. **Speech that trails off is cut from its speaker.** `“Wait…” Mara said.` is two sentences, though
   `“Wait—” Mara said.` is one. So just two lines, that and `“No…” Tom said.`, glow as a run of four.
3. **An ellipsis that opens speech cancels the full stop before it.** `She waited. “…I don’t know.”`
   is one sentence, which counts as narration. So is `She waited. “…yes,” he said.`
4. **"Same" lets different punctuation glow,** though the page says "with the same punctuation".
   These four glow, with a comma in only the first: `He went (alone), then slept. She ran (home) and
   wept. They sat (still) and ate. We hid (there) all day.`
5. **A double click on "Put back" puts back two changes,** since the next one moves under the pointer.
6. **"Glowing" can be 0% while a run glows,** as it is with one run of four in 844 sentences.
7. **Some text files are refused as not plain text:** UTF-16, and Windows-1252 with curly quotes. An
   RTF file is taken, and grows its markup as words.

## 2027-01-09, at b5c5baa

I looked where the review above didn't, again in Chromium. The code hasn't changed, so its bugs are
still open. I tried blocked storage, and about 3,000 random steps with the storage nearly full, in
one tab and two. Nothing was lost without a warning. Some 6,000 more, with the animation running and
the window changing size, caused no panic. I also tried the middle button, an input method, dropped
files and folders, saving a picture, typed abbreviations, settings in a frozen tab, small screens,
odd characters, and chapters of one paragraph or of 8,000 alike sentences. I had no other browser.

### Bugs

**1. On Linux, the middle mouse button replaces the chapter with whatever was last selected.**

- Input: paste `It was late. Nobody came. We left.`, and click the second sentence under "Text".
  Double-click "Nobody" in the editor. Then drag the cave with the middle button, as one pans in
  many drawing programs. A plain middle click does it too, on the cave or on the panel beside it.
- Right: the cave moves, or nothing happens. The writer copied nothing, and wasn't in a field.
  README.md says "Drag to move".
- Seen: the whole chapter becomes `Nobody`, and is saved. The page says "Growing what you pasted."
- Undo brings the chapter back. But if there were five earlier chapters, the oldest is gone for
  good, and `Nobody` is on the list instead.

**2. A word such as "J.R.’s" or "L.A.-based" is cut in two, and hangs in two segments.**

- Input: paste `He took J.R.’s hat.`
- Right: one sentence of four words. SPEC.md says that every word belongs to exactly one segment.
  README.md's limits say that an initial needs a space after it, but not that a word can be cut.
- Seen: five words in two sentences, `He took J.R.’` and `s hat.` Clicking the second opens `s hat.`
  in the editor. A straight apostrophe does the same, and so does `She joined an L.A.-based firm.`
- So the two sentences `We saw D.C.’s parks. We saw L.A.’s beaches.` glow as a run of four.
- With a listed abbreviation the sentence stays whole, but the word still counts twice:
  `It was Sammy Jr.’s hat.` has six words.

### For the owner to decide

1. **Wrapped text loses paragraphs that are only marked by an indent,** as in a typed manuscript.
   Wrap the sample at 65 characters, with an indent for each paragraph and no blank lines. Its 12
   paragraphs grow 6 strands, and "Keep my line breaks" gives 56. Neither choice is right.
2. **Five uses of "Edit the current text" push every other chapter off the list,** with no warning,
   since each keeps the version before it. The five rows can then look exactly alike.
3. **A question takes in the narration after it.** `“Hello?” Nobody answered.` is one sentence,
   since "Nobody" is taken for the speaker.
4. **An abbreviation only matches its own kind of apostrophe.** Type `cont'd` in the field guide,
   and `It was cont’d. on the next page.` is still two sentences.
5. **A change's new text can't be copied by itself.** Dragging over "Now" selects it, but letting go
   opens the editor, and Ctrl+C then leaves the clipboard as it was. It works for "Was".
6. **The browser's Find misses most of a long chapter under "Text",** since only the paragraphs near
   the view are on the page. That was 6 of 120, and the page has no search of its own.
7. **The chart is hard to read on a small phone held sideways.** At 667 by 375, the bars have 40
   pixels of height, and the controls and the runs' numbers cover some of their figures.
