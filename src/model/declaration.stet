// A final season's results. Unlike all other points these are saved, since a late return mustn't
// change them.
import time { Date }
import ./score { Score }

pub data ResultRow { repairer_id: Text, place: Int?, score: Score }

pub fn ResultRow.has_won(self) -> Bool { @place == 1 }

// `number` is counted from 1 for each item. It lasts, since an inspected repair isn't removed.
pub data RepairId { item_id: Text, number: Int }

pub data Declaration {
  author_id: Text,
  date: Date,
  rows: List<ResultRow>,
  total: Score,
  secure_repairs: List<RepairId>,  // The season's others were cancelled.
}
