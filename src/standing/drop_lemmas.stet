// The steps behind `a_withdrawal_is_like_a_drop`.
part of standing

// The two views differ only in the withdrawn enrollment at `gone`, which `after` lacks.
spec fn is_after_drop(view: View, after: View, gone: Int) -> Bool {
  drops_withdrawal(view.record, after.record, gone)
    and after.outlook == view.outlook
    and view.group.size == view.record.enrollments.size
    and after.group.size == after.record.enrollments.size
    and every at in 0..after.group.size { after.group[at] == view.group[before_drop(at, gone)] }
}

spec fn after_drop(at: Int, gone: Int) -> Int {
  if at < gone { at } else { at - 1 }
}

proof fn others_are_kept(view: View, after: View, gone: Int) {
  require is_after_drop(view, after, gone)
  claim every at, other in view.record.enrollments {
    if at != gone {
      identical(other, after.record.enrollments[after_drop(at, gone)])
        and view.group[at] == after.group[after_drop(at, gone)]
    }
  }
}

proof fn holds_after_drop(view: View, after: View, gone: Int, rule: Rule, term_start: Day) {
  require is_after_drop(view, after, gone)
  claim holds(after, rule, term_start) == holds(view, rule, term_start)

  others_are_kept(view, after, gone)

  if rule is :all_of(parts) | :any_of(parts) {
    prove every inner in parts.rules {
      holds(after, inner, term_start) == holds(view, inner, term_start)
    } by {
      holds_after_drop(view, after, gone, inner, term_start)
    }
  }
}

proof fn supports_itself_after_drop(view: View, after: View, gone: Int) {
  require is_after_drop(view, after, gone)
  claim supports_itself(after) == supports_itself(view)

  others_are_kept(view, after, gone)
  prove every rule: Rule, term_start: Day {
    holds(after, rule, term_start) == holds(view, rule, term_start)
  } by {
    holds_after_drop(view, after, gone, rule, term_start)
  }
}

// A group that supports itself in either record gives one that does in the other.
proof fn stands_after_drop(record: Record, dropped: Record, gone: Int, outlook: Outlook, at: Size) {
  require drops_withdrawal(record, dropped, gone)
  claim can_stand(dropped, outlook, at) == can_stand(record, outlook, before_drop(at, gone))

  prove every group: List<Bool> {
    if supports_itself(View { record, outlook, group }) and is_in(group, before_drop(at, gone)) {
      can_stand(dropped, outlook, at)
    }
  } by {
    after = View { record: dropped, outlook, group: group[..gone] + group[gone + 1..] }
    supports_itself_after_drop(View { record, outlook, group }, after, gone)
  }

  prove every group: List<Bool> {
    if supports_itself(View { record: dropped, outlook, group }) and is_in(group, at) {
      can_stand(record, outlook, before_drop(at, gone))
    }
  } by {
    view = View { record, outlook, group: group[..gone] + [true] + group[gone..] }
    supports_itself_after_drop(view, View { record: dropped, outlook, group }, gone)
  }
}
