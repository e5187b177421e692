// Decides what's written for each of a line's values. `search` finds the copies, which needs no
// secret, and then `masked_values` puts the masks in.

part proofs/finding

import ./entry { Entry, Plain, Value }
import ./excerpt {
  Cut, cut_at_copies, is_cut, is_excerpt, is_scrubbed, joining_follows_rules, must_go_whole,
}
import ./keyring { Secret }
import ./mask { is_any_mask, is_mask, mask_for }
import ./personal { Personal, holds_any_copy }
import ./searched { Searched }
import ./spacing { evened, is_one_line }

// What the search decided for one value: that it's kept as it is, replaced whole by a mask, or cut
// at its copies. Only an excerpt is cut.
internal type Finding = kept | whole | cut(Cut)

// This can take seconds, so it comes before the line is given a secret that it would keep alive.
internal fn search(session: Personal, entries: [Entry]) -> List<Finding> {
  claim are_findings(result, session, entries)

  wrapped =
    entries.filter_map(entry => if entry.value is :wrapped(value) { some(value) } else { none })
  sought = [session] + session.guarded + wrapped
  entries.map(entry => finding_for(entry.value, sought))
}

// An ordinary value that holds a copy is replaced whole. Replacing just the copy could let a reader
// work it out from the text around it, so a caller has to ask for that with an excerpt. Refusing
// the line would let a customer stay out of the log by choosing a one-letter name.
fn finding_for(value: Value, sought: [Personal]) -> Finding {
  claim is_finding(result, value, sought)

  match value {
    :wrapped(_) => :whole
    :plain(:excerpt(text)) => :cut(cut_at_copies(text, sought) else return :whole)
    :plain(plain) => {
      text = plain.to_text()
      searched = Searched.new(text)
      if sought.any(each => each.occurs_in(searched)) { :whole } else { :kept }
    }
  }
}

// Returns what's written for each entry.
internal fn masked_values(
  entries: [Entry],
  findings: [Finding],
  session: Personal,
  secret: Secret?,
) -> List<Plain> {
  spec sought = sought_values(session, entries)

  proved require are_findings(findings, session, entries)

  claim result.size == entries.size
  claim every at, entry in entries { is_written(result[at], entry.value, sought, session, secret) }

  values = List.filled_by(
    entries.size,
    at => masked_value(entries[at].value, findings[at], session, secret),
  )
  prove every at, entry in entries {
    is_written(values[at], entry.value, sought, session, secret)
  } by {
    filling_follows_rules(values[at], entry.value, findings[at], sought, session, secret)
  }

  values
}

fn masked_value(value: Value, finding: Finding, session: Personal, secret: Secret?) -> Plain {
  proved require if finding is :cut(cut) { cut.can_be_joined() }

  claim is_filled(result, value, finding, session, secret)

  match value {
    :wrapped(wrapped) => :text(mask_for(wrapped, session, secret))
    :plain(plain) => match finding {
      :kept => plain
      :whole => :text(mask_for(Personal.wrap(plain.to_text()), session, secret))
      :cut(cut) => :text(cut.with_masks(session, secret))
    }
  }
}

// The values that a line is searched for: its session's id, what that guards, and its wrapped
// fields. A copy of several takes the first of these, unless it equals another.
internal spec fn sought_values(session: Personal, entries: [Entry]) -> [Personal] {
  [session]
    + session.guarded
    + entries.filter_map(entry => if entry.value is :wrapped(value) { some(value) } else { none })
}

internal spec fn are_findings(findings: [Finding], session: Personal, entries: [Entry]) -> Bool {
  findings.size == entries.size and every at, entry in entries {
    is_finding(findings[at], entry.value, sought_values(session, entries))
  }
}

spec fn is_finding(finding: Finding, value: Value, sought: [Personal]) -> Bool {
  match value {
    :wrapped(_) => finding is :whole
    :plain(:excerpt(given)) => if must_go_whole(given.bytes, sought) {
      finding is :whole
    } else {
      finding is :cut(cut) and is_cut(cut, given, sought)
    }
    :plain(plain) => if holds_any_copy(plain.as_read(), sought) {
      finding is :whole
    } else {
      finding is :kept
    }
  }
}

// All that line.stet needs to know about what a value has become.
internal spec fn is_written(
  written: Plain,
  value: Value,
  sought: [Personal],
  session: Personal,
  secret: Secret?,
) -> Bool {
  match value {
    :wrapped(wrapped) =>
      written is :text(text) and is_mask(text, wrapped.contents(), session, secret)
    :plain(:excerpt(given)) => written is :text(text)
      and is_excerpt(text, given, sought, session, secret)
      and (is_any_mask(text) or is_scrubbed(text, given, sought))
      and (holds_any_copy(given.bytes, sought) or text.bytes == evened(given.bytes, 0, given.size))
      and is_one_line(text.bytes)
    :plain(plain) => if holds_any_copy(plain.as_read(), sought) {
      written is :text(text) and is_mask(text, plain.as_read(), session, secret)
    } else {
      written == plain
    }
  }
}
