// An item's logbook and a season's, in words.
import locale
import time { Date }
import ../../src/logbook { ShownEntry }
import ../../src/season_logbook { ShownSeasonEntry }
import ./season_parts { dates_text }

pub view ItemLogbook(entries: List<ShownEntry>) {
  live lines =
    entries.map(it => Line { id: it.id, author: it.author, deed: item_deed(it), date: it.date })

  <Logbook lines={@lines}/>
}

pub view SeasonLogbook(entries: List<ShownSeasonEntry>) {
  live lines =
    entries.map(it => Line { id: it.id, author: it.author, deed: season_deed(it), date: it.date })

  <Logbook lines={@lines}/>
}

data Line { key id: Text, author: Text, deed: Text, date: Date }

view Logbook(lines: List<Line>) {
  <ul class="list logbook">
    for line in lines {
      <li>
        <div>
          <span>"{line.author} {line.deed}"</span><small>{locale.date(line.date)}</small>
        </div>
      </li>
    }
  </ul>
}

fn item_deed(entry: ShownEntry) -> Text {
  match entry.event {
    :booked_in => "booked it in"
    :logged => "logged a repair"
    :reworded => "reworded their repair"
    :withdrawn => "withdrew their repair"
    :inspected(:passed(grade)) => "passed the repair as {grade.label}"
    :inspected(:sent_back) => "sent the repair back"
    :regraded(grade) => "changed the grade to {grade.label}"
    :inspection_undone => "undid the inspection"
    :returned(date) => "recorded a return dated {locale.date(date)}"
    :return_undone => "undid the return"
    :details_changed | :retagged => "corrected its details"
    :retired => "retired it"
    :brought_back => "brought it back"
    :moved(_, _) => {
      parties = entry.parties else panic("a move comes with its names")
      "moved the repair from {parties.from} to {parties.to}"
    }
  }
}

fn season_deed(entry: ShownSeasonEntry) -> Text {
  season = "{entry.season.name}, {dates_text(entry.season)}"
  match entry.event {
    :added => "added {season}"
    :changed => "changed it to {season}"
    :removed => "removed {season}"
    :declared => "declared its results"
  }
}
