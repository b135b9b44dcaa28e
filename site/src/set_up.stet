// Head office's screens share a heading and a row of tabs.
import router
import widgets/tabs
import ./layout { Shell }

table Part | label: Str {
  lines    | "Lines and ranges"
  branches | "Branches"
  people   | "People"
}

pub view SetUp(children: view()) in Shell {
  live shown = Part.from_name(router.segments().get(1) else "") else Part.lines

  <header><h1>"Set-up"</h1></header>
  <tabs.Tabs
    id="set-up"
    aria-label="Set-up"
    items={Part.all}
    selected={@shown}
    on.select={router.push("/set-up/{value.name}")}
  >
    view label(part) { {part.label} }
  </tabs.Tabs>
  <tabs.Panel id="set-up" class="stack">children()</tabs.Panel>
}
