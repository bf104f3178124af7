// The panel beside the cave.
import widgets/tabs

import ./change_list { ChangeList }
import ./editing
import ./editor { Editor }
import ./field_guide { FieldGuide }
import ./manuscript
import ./reader { Reader }
import ./report
import ./run_list { RunList }

table Leaf | title: Str {
  runs     | "Runs"
  changes  | "Changes"
  text     | "Text"
  guide    | "Field guide"
}

pub view Notebook() {
  var leaf = Leaf.runs

  <aside class="notebook" class.editing={editing.rewrite is not none} aria-label="Notebook">
    <dl class="figures">
      for figure in report.figures(manuscript.cave, manuscript.runs) {
        <div><dt>{figure.label}</dt><dd>{figure.value}</dd></div>
      }
    </dl>
    <tabs.Tabs
      id="leaves"
      class="leaves"
      aria-label="Notebook"
      items={Leaf.all}
      selected={@leaf}
      on.select={@leaf = value}
    >
      view label(leaf) {
        {leaf.title}
        if leaf == :changes {
          " " <span class="count">{manuscript.changes.size.with_commas()}</span>
        }
      }
    </tabs.Tabs>
    <div id="leaf" class="leaf" key={@leaf}>
      <tabs.Panel id="leaves" class="leaf-content">
        match @leaf {
          :runs => <RunList/>
          :changes => <ChangeList/>
          :text => <Reader/>
          :guide => <FieldGuide/>
        }
      </tabs.Panel>
    </div>
    if editing.rewrite is some(rewrite) { <Editor rewrite={rewrite}/> }
  </aside>
}
