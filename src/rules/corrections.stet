// An issued statement never changes, so a later one reverses any of its entries that became wrong.
import sql { Row }
import ./items { Item }

pub data Entry is Row { account_id: Int, item: Item }

fn Entry.reversed(self) -> Entry {
  Entry { ..self, item: Item { ..@item, minutes: -@item.minutes, cents: -@item.cents } }
}

spec fn balance(entries: [Entry], account_id: Int) -> Int {
  entries.sum(entry => if entry.account_id == account_id { entry.item.cents } else { 0 })
}

// Returns the entries that bring what's been issued for a session up to what's due for it.
pub fn still_to_issue(issued: [Entry], take due: List<Entry>) -> List<Entry> {
  claim every account_id: Int {
    balance(issued, account_id) + balance(result, account_id) == balance(old due, account_id)
  }

  for entry in issued {
    if due.find(entry) is some(at) { _ = due.remove(at) } else { due.push(entry.reversed()) }
  }

  due
}
