// A return that has been filed, with how each figure stands now.
import locale
import ../../share/months { Month }
import ../../src/returns { Version }
import ./layout { Shell }
import ./readings_table { ReadingsTable }

view ReturnScreen(
  branch_id: Text,
  month: Month,
) at "/branches/{branch_id}/returns/{month}" in Shell {
  live filed = await Server.returns.show(branch_id, month)
  live flagged = @filed.readings.count(it => it.standing.is_flagged())
  live covered = @filed.readings.count(it => it.standing is :covered)

  <title>"{@filed.branch_name}, {months.long(month)}"</title>
  <header>
    <hgroup>
      <h1>"{months.long(month)} return"</h1>
      <p>
        <a href="/branches/{branch_id}">{@filed.branch_name}</a>
        " · {@flagged} flagged · {@covered} covered"
      </p>
    </hgroup>
    if @filed.may_file {
      <a class="button" href="/branches/{branch_id}/returns/{month}/file">"Correct a figure"</a>
    }
  </header>
  <ReadingsTable readings={@filed.readings} heading={:line}/>
  <History versions={@filed.versions}/>
}

view History(versions: [Version]) {
  <section>
    <h2>"History"</h2>
    <ol class="list history">
      for i, version in versions key i {
        <li>
          <div>
            if i == 0 {
              "{version.filer} filed it."
            } else {
              "{version.filer} corrected {version.changes.join(", and ")}."
            }
            for j, seen in version.seen key j {
              <small>
                "{seen.reviewer} marked the change to {seen.line_name} as seen on "
                {locale.date_time(seen.seen_at)}
              </small>
            }
          </div>
          <span class="muted">{locale.date_time(version.filed_at)}</span>
        </li>
      }
    </ol>
  </section>
}
