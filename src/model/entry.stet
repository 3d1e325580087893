// A line in the logbook, which keeps who did what even if it's later corrected or undone.
import time

pub type Event = booked_in | logged | reworded | withdrawn

pub data Entry { item_id: Text, author_id: Text, date: time.Date, event: Event }
