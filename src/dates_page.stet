// Where the user is in the matching dates of a period, or in their groups.
import ./archive { Archive }
import ./date_list { DateList, ListedDate }
import ./groups { Group, Grouping, dates_under, groups_of }
import ./names { Name }
import ./period { Period, PeriodRefusal }
import ./totals { Rounding }

// A period that's being typed, and why it was last refused.
pub data Prompt { typed: Text = "", refusal: PeriodRefusal? = none }

// `selected` is an index of the groups, or 0 if there are none.
pub data GroupList { grouping: Grouping, groups: Frozen<List<Group>>, selected: Size = 0 }

pub data OpenGroup { name: Name, dates: Frozen<DateList> }

// The groups cover the period's dates, and an open group's dates cover the groups.
pub data DatesPage {
  period: Period,
  dates: Frozen<DateList>,
  group_list: GroupList? = none,
  open_group: OpenGroup? = none,
  // An index of the listed dates, or 0 if there are none.
  selected: Size = 0,
  prompt: Prompt? = none,
}

pub fn DatesPage.new(
  archive: Archive,
  query: Str,
  period: Period,
  rounding: Rounding,
) -> DatesPage {
  dates = DateList.new(archive, query, period.span(archive.zone), rounding)
  DatesPage { period, dates: Frozen.of(dates) }
}

pub fn DatesPage.shows_groups(self) -> Bool { @group_list is not none and @open_group is none }

pub fn DatesPage.listed(self) -> Frozen<DateList> { @open_group?.dates else @dates }

pub fn DatesPage.selected_date(self) -> ListedDate? { @listed().items.get(@selected) }

pub fn DatesPage.step(edit self, archive: Archive, query: Str, is_forward: Bool) {
  period = @period.step(is_forward) else return
  @go_to(archive, query, period)
}

// Goes to the period that was typed. If that's refused, the prompt stays, with the reason.
pub fn DatesPage.answer_prompt(edit self, archive: Archive, query: Str) {
  edit prompt = @prompt else return
  period = Period.parse(prompt.typed) catch refusal {
    prompt.refusal = refusal
    return
  }

  @go_to(archive, query, period)
}

// It keeps the grouping and any open group, so that one room can be followed from month to month.
fn DatesPage.go_to(edit self, archive: Archive, query: Str, period: Period) {
  before = replace(edit self, DatesPage.new(archive, query, period, @dates.totals.rounding))
  @group_by(before.group_list?.grouping)
  if before.open_group is some(group) { @open(group.name) }
}

// None is the dates themselves.
pub table grouping_after(grouping: Grouping?) -> Grouping? {
  none         => :title
  some(:title) => :place
  some(:place) => :guest
  some(:guest) => none
}

pub fn DatesPage.group_by(edit self, grouping: Grouping?) {
  @group_list =
    grouping.map(it => GroupList { grouping: it, groups: Frozen.of(groups_of(@dates, it)) })
  @open_group = none
  @selected = 0
}

pub fn DatesPage.open_selected_group(edit self) {
  list = @group_list else return
  group = list.groups.get(list.selected) else return
  @open(group.name)
}

fn DatesPage.open(edit self, name: Name) {
  edit list = @group_list else return

  // A group that stays open from another period may have no dates in this one.
  list.selected = list.groups.find_where(group => group.name.key == name.key) else 0
  @open_group = OpenGroup { name, dates: Frozen.of(dates_under(@dates, list.grouping, name)) }
  @selected = 0
}
