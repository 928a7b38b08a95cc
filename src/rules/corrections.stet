// An issued statement never changes, so a later one reverses any of its entries that became wrong.
import sql { Row }
import ./items { Item }

pub data Entry is Row { account_id: Int, item: Item }

fn Entry.reversed(self) -> Entry {
  Entry { ..self, item: Item { ..@item, minutes: -@item.minutes, cents: -@item.cents } }
}

spec fn balance(entries: [Entry], account_id: Int) -> Int {
  entries.sum(entry => if entry.account_id == account_id { entry.item.cents } else { 0 })
}

spec fn undoes(a: Entry, b: Entry) -> Bool {
  a.account_id == b.account_id
    and a.item.minutes == -b.item.minutes
    and a.item.cents == -b.item.cents
    and Item { ..a.item, minutes: 0, cents: 0 } == Item { ..b.item, minutes: 0, cents: 0 }
}

// How many times `entry` is among `entries` and hasn't been reversed.
spec fn standing(entries: [Entry], entry: Entry) -> Int {
  entries.sum(it => Int(it == entry) - Int(undoes(it, entry)))
}

// Returns the entries that bring what's been issued for a session up to what's due for it.
pub fn still_to_issue(issued: [Entry], take due: List<Entry>) -> List<Entry> {
  require due.all(entry => entry.item.minutes > 0)

  // Once these are issued, each line stands as many times as it's due.
  claim every entry: Entry {
    standing(issued, entry) + standing(result, entry) == standing(old due, entry)
  }

  // A line that's right already is neither issued again nor reversed.
  claim every entry in result {
    if entry.item.minutes != 0 { standing(issued, entry) < standing(old due, entry) }
  }

  claim every account_id: Int {
    balance(issued, account_id) + balance(result, account_id) == balance(old due, account_id)
  }

  for done, entry in issued {
    invariant every it: Entry {
      standing(issued[..done], it) + standing(due, it) == standing(old due, it)
    }

    invariant every a in due {
      every b in due { a.item.minutes == 0 or not undoes(a, b) }
    }

    if due.find(entry) is some(at) { _ = due.remove(at) } else { due.push(entry.reversed()) }
  }

  due
}
