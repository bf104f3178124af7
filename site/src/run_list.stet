// The glowing runs, and the controls for how alike their sentences have to be.
import ./editor
import ./manuscript
import ./report
import ./runs { PatternMatch, Slack }
import ./settings
import ./spans { Span }

const most_sentences_listed = 12

pub view RunList() {
  <Controls/>
  if manuscript.runs.is_empty() {
    <p class="no-runs">
      <strong>"Nothing glows."</strong>
      {report.why_nothing_glows(settings.skips_dialogue)}
    </p>
  }
  for number, run in manuscript.runs key number { <RunCard number={number} run={run}/> }
}

view Controls() {
  live slack = settings.similarity.slack

  <div class="controls">
    <label>
      <span>"Length within " <b>{report.word_count(@slack)}</b></span>
      <input
        type="range"
        aria-label="Difference in length"
        min="0"
        max={runs.max_slack}
        value={Int(@slack)}
        on.input={settings.set_slack(Slack.of(value) else return)}
      />
    </label>
    <div class="choice">
      <span id="pattern-label">"Punctuation"</span>
      <div class="segmented" role="group" aria-labelledby="pattern-label">
        for choice in PatternMatch.all {
          <button
            class="small"
            aria-pressed={settings.similarity.pattern == choice}
            on.click={settings.set_pattern(choice)}
          >
            {choice.label}
          </button>
        }
      </div>
    </div>
    <label class="skip">
      <input
        type="checkbox"
        role="switch"
        checked={settings.skips_dialogue}
        on.change={settings.set_skips_dialogue(checked)}
      />
      "Skip dialogue"
    </label>
    <p class="rule">{report.rule(settings.similarity, settings.skips_dialogue)}</p>
  </div>
}

view RunCard(number: Int, run: Span) {
  live segments = manuscript.cave.segments[run.from..run.to].list()

  <article class="run">
    <header>
      <span class="run-number">{number + 1}</span>
      <h3>{report.title(@segments)}</h3>
      <small>{report.whereabouts(@segments)}</small>
    </header>
    <ol>
      for i, segment in @segments.first_items(most_sentences_listed) key i {
        <li>
          <button
            class="plain"
            aria-current={manuscript.chosen.has(run.from + i)}
            on.click={editor.open(run.from + i)}
          >
            <span class="length">{segment.length()}</span>
            <span class="words">{segment.sentence.text}</span>
          </button>
        </li>
      }
    </ol>
    if run.size() > most_sentences_listed {
      <p class="remark">"And {(run.size() - most_sentences_listed).with_commas()} more."</p>
    }
    if report.habit(@segments) is some(habit) { <p class="remark">{habit}</p> }
  </article>
}
