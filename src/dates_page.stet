// Where the user is in the matching dates of a period.
import ./archive { Archive }
import ./date_list { DateList, Item }
import ./period { Period, Refusal }

// A period that's being typed, and why it was last refused.
pub data Prompt { typed: Text = "", refusal: Refusal? = none }

pub data DatesPage {
  period: Period,
  dates: Frozen<DateList>,
  // An index of the dates, or 0 if there are none.
  selected: Size = 0,
  prompt: Prompt? = none,
}

pub fn DatesPage.new(archive: Archive, query: Str, period: Period) -> DatesPage {
  DatesPage { period, dates: Frozen.of(DateList.new(archive, query, period.span(archive.zone))) }
}

pub fn DatesPage.selected_date(self) -> Item? { @dates.items.get(@selected) }

pub fn DatesPage.step(edit self, archive: Archive, query: Str, is_forward: Bool) {
  period = @period.step(is_forward) else return
  self = DatesPage.new(archive, query, period)
}

// Goes to the period that was typed. If that's refused, the prompt stays, with the reason.
pub fn DatesPage.answer_prompt(edit self, archive: Archive, query: Str) {
  edit prompt = @prompt else return
  period = Period.parse(prompt.typed) catch refusal {
    prompt.refusal = refusal
    return
  }

  self = DatesPage.new(archive, query, period)
}
