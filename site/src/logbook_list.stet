// An item's logbook, in words.
import locale
import ../../src/logbook { ShownEntry }

pub view LogbookList(entries: List<ShownEntry>) {
  <ul class="list logbook">
    for line in entries {
      <li>
        <div>
          <span>"{line.author} {deed(line)}"</span><small>{locale.date(line.date)}</small>
        </div>
      </li>
    }
  </ul>
}

fn deed(line: ShownEntry) -> Text {
  match line.event {
    :booked_in => "booked it in"
    :logged => "logged a repair"
    :reworded => "reworded their repair"
    :withdrawn => "withdrew their repair"
    :inspected(:passed(grade)) => "passed the repair as {grade.label}"
    :inspected(:sent_back) => "sent the repair back"
    :regraded(grade) => "changed the grade to {grade.label}"
    :inspection_undone => "undid the inspection"
    :returned(date) => "recorded a return dated {locale.date(date)}"
    :return_undone => "undid the return"
    :details_changed | :retagged => "corrected its details"
    :retired => "retired it"
    :brought_back => "brought it back"
    :moved(_, _) => {
      parties = line.parties else panic("a move comes with its names")
      "moved the repair from {parties.from} to {parties.to}"
    }
  }
}
