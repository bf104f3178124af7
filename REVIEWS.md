# Reviews

## 2027-01-09, at 838b785

I drove the built page in Chromium with real keys, clicks and a clipboard. I tried odd endings,
decimals and abbreviations, dialogue, five kinds of file, two tabs (one frozen, and one gone back
to), phone screens, and whole-text edits at 5,000 to 100,000 words. About 4,000 random steps of
pasting, rewriting, Undo, putting back and reloading lost no chapter and caused no panic. On 60,000
random pairs of texts, putting back the changes always led to the original. I didn't fill the
storage, or try another browser.

### Bugs

**1. Ctrl+Z in the editor puts one sentence's text into another, and saves it.**

- Input: paste `It was late. Nobody came. We left.`, and click the first sentence under "Text".
  Press Ctrl+A and Backspace, choose "Next sentence", and press Ctrl+Z.
- Right: the deleted sentence comes back in its own place, or nothing happens. README.md says that
  Undo takes back one sentence, and that a rewrite changes only its own.
- Seen: the chapter is `Nobody came.It was late. We left.`, also after a reload. The sentences have
  changed places, and "came.It" is one word.
- Clicking `We left.` in place of "Next sentence" gives `Nobody came. We left.It was late.` Choosing
  "Revert" there gives `It was late.It was late. Nobody came. We left.` In the dialog, typing
  `Junk.`, clearing it, choosing "Edit the current text" and pressing Ctrl+Z adds `Junk.` to the copy.
- It didn't happen after "Done", or after typing a few letters and moving on.

**2. Close up, the lower part of a very long sentence can't be seen.** It takes thousands of words
with no full stop, as in a dictated draft, so it's rare.

- Input: at 1280 by 800, paste `and the rain came down` 1,000 times, with spaces between. Zoom in
  all the way, scroll down to about word 4,000, and move the slider from end to end.
- Right: the strand comes into view. README.md says that all of every strand can be reached close up.
- Seen: no strand is painted, wherever the slider is, there or at the tip. It's painted at word
  3,000, and in Show all. The sample's words, in small letters with no punctuation and ten times
  over, vanish too, here and at 390 by 800.

### For the owner to decide

Each of these follows a rule in README.md, or isn't ruled out by one, but could hurt a writer.

1. **Emptying the dialog's field for a moment drops the list of changes.** Rewrite a sentence, choose
   "Edit the current text", select all and cut, paste it back, add a word, and grow it. "Changes"
   says "No changes.", with no warning. Backspace and Ctrl+Z do the same. The old list is only with
   the earlier chapter in the dialog. The other way round, a new chapter that's pasted over the whole
   copy keeps the old one's original, and is listed as changed throughout.
2. **Speech that trails off is cut from its speaker.** `“Wait…” Mara said.` is two sentences, though
   `“Wait—” Mara said.` is one. So just two lines, that and `“No…” Tom said.`, glow as a run of four.
3. **An ellipsis that opens speech cancels the full stop before it.** `She waited. “…I don’t know.”`
   is one sentence, which counts as narration. So is `She waited. “…yes,” he said.`
4. **"Same" lets different punctuation glow,** though the page says "with the same punctuation".
   These four glow, with a comma in only the first: `He went (alone), then slept. She ran (home) and
   wept. They sat (still) and ate. We hid (there) all day.`
5. **A double click on "Put back" puts back two changes,** since the next one moves under the pointer.
6. **"Glowing" can be 0% while a run glows,** as it is with one run of four in 844 sentences.
7. **Some text files are refused as not plain text:** UTF-16, and Windows-1252 with curly quotes. An
   RTF file is taken, and grows its markup as words.
