// The dialogs that add a line and change one.
import calls
import editing { Draft }
import ../../share/amounts { Range, Unit }
import ../../share/months { Month }
import ../../src/lines { Line }
import ./form_parts { FormButtons, FormDialog, MonthOptions, confirm_range_change }
import ./layout { Field }
import ./range_fields { NamedRange }

pub view NewLine(on.close) {
  var unit = Unit.pounds

  <FormDialog title="Add a line" on.close={on.close()}>
    // allow(unchecked-edit): This adds a line, and its range starts blank.
    <form
      on.submit={
        _ = await Server.lines.add(form)
        await on.close()
      }
    >
      <Field label="Name" name="name" required autofocus autocomplete="off"/>
      <label>
        "Measured in"
        <select name="unit" on.change={@unit = Unit.from_name(value) else @unit}>
          for choice in Unit.all key choice { <option value={choice}>{choice.label}</option> }
        </select>
      </label>
      <NormalRange unit={@unit}/>
      <FormButtons submit="Add line" on.cancel={on.close()}/>
    </form>
  </FormDialog>
}

pub view RangeEditor(line: Line, this_month: Month, on.close) {
  live decision = calls.deciding_on(line)

  fn save(start: Month, range: Range) {
    effect = await Server.lines.preview_range(line.id, start, range)
    if await confirm_range_change(effect) {
      await Server.lines.change_range(@decision.seen, start, range, effect)
      await on.close()
    }
  }

  <FormDialog title="Change what's normal for {line.name}" on.close={on.close()}>
    // allow(unchecked-edit): `save` passes the line as it was seen.
    <form on.submit={await save(form)}>
      <NormalRange unit={line.unit} current={line.normal.in_month(this_month)}/>
      <label>
        "Starting with the return for"
        <select name="start" value="{this_month}">
          <MonthOptions first={months.plus(this_month, -24)} last={months.plus(this_month, 12)}/>
        </select>
      </label>
      <p class="muted">
        "This replaces any later change. Returns that are already in for those months are judged again, and earlier ones keep their range. A branch's own ranges stay as they are."
      </p>
      <FormButtons submit="Change range" on.cancel={on.close()}/>
    </form>
  </FormDialog>
}

view NormalRange(unit: Unit, current: Range? = none) {
  var low = Draft<Text?>.blank()
  var high = Draft<Text?>.blank()

  <NamedRange
    legend="Normal range"
    unit={unit}
    name="range"
    suggested={current}
    low={edit @low}
    high={edit @high}
  />
}

pub view Renamer(line: Line, on.close) {
  var draft = Draft.of(line.name)

  <FormDialog title="Rename {line.name}" on.close={on.close()}>
    <form
      edits={edit @draft}
      key={line.id}
      on.submit={
        await Server.lines.rename(line.id, form)
        await on.close()
      }
    >
      <Field label="Name" value={edit @draft} required autofocus/>
      <FormButtons submit="Save" on.cancel={on.close()}/>
    </form>
  </FormDialog>
}
