// A line in the logbook, which keeps who did what even if it's later corrected or undone.
import time
import ../../share/grades { Grade }
import ./repair { Verdict }

pub type Event =
  | booked_in
  | logged
  | reworded
  | withdrawn
  | inspected(Verdict)
  | regraded(Grade)
  | inspection_undone
  | returned(time.Date)
  | return_undone
  | details_changed  // Before there was `retagged`, this could include the tag.
  | retired
  | brought_back
  | moved(from_id: Text, to_id: Text)
  | retagged  // Its other details may have changed too.

pub data Entry { item_id: Text, author_id: Text, date: time.Date, event: Event }

// Whether it counts toward its author's daily limit. A checker's work never does.
pub table Event.is_counted(self) -> Bool {
  :booked_in or :logged or :reworded or :withdrawn or :details_changed or :retagged => true
  :inspected(_) or :regraded(_) or :inspection_undone => false
  :returned(_) or :return_undone or :retired or :brought_back => false
  :moved(_, _)                                        => false
}
