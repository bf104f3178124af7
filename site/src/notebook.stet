// The panel beside the cave.
import ./manuscript
import ./report
import ./run_list { RunList }

pub view Notebook() {
  <aside class="notebook" aria-label="Notebook">
    <dl class="figures">
      for figure in report.figures(manuscript.cave, manuscript.runs) {
        <div><dt>{figure.label}</dt><dd>{figure.value}</dd></div>
      }
    </dl>
    <div class="leaf"><RunList/></div>
  </aside>
}
