// The days there are to choose from, and which of them is open.
import json { Json }
import storage
import ../reading/paste { Reading }
import ../samples/samples { Sample }

// The producer's lists are kept as she gave them, so that she can go back and correct them.
pub data Lists { moments: Text = "", orders: Text = "" }
Lists is Json

live saved = storage.slot("own-day", Lists {})

// This is a copy of what's saved, so that neither a full disk nor another tab can take it away.
pub var own = @saved.value
live own_reading = paste.parse(@own.moments, @own.orders)
pub live has_own = @own_reading.day is not none

// Lists that another version of the page saved may not make a day.
pub live has_lists = @own != (Lists {})

var chosen_sample: Sample? = none

// This is none while her own day is open.
pub live sample: Sample? = if @has_own {
  @chosen_sample
} else {
  @chosen_sample else Sample.saturday
}

pub live reading: Reading = if @sample is some(shown) { shown.reading() } else { @own_reading }

// A save may have failed, or another tab may have saved over it.
pub live is_saved = not @has_lists or (not @saved.has_failed and @saved.value == @own)

pub fn choose(choice: Sample?) { @chosen_sample = choice }

pub fn replace_own(lists: Lists) {
  @own = lists
  @saved.set(lists)
  @chosen_sample = none
}
