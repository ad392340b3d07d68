// A copy of the record that outlasts a crash, which can take a minute of a slot's saves.
//
// The stamps' area, :unsent, won't do. It opens its database for each write, so a record that's
// saved as the page unloads never gets there. This keeps one open.
import browser

const records = "records"

// Without one, as in a browser that allows no storage, nothing is backed up.
var database: IDBDatabase? = none

// Returns the highest record that has been backed up.
pub fn open() -> Int {
  request = window.indexed_db.open("record-backup")
  request.on_upgradeneeded(_ => {
    _ = request.result?.as<IDBDatabase>()?.create_object_store(records)
  })

  opened = (await request.finished())?.as<IDBDatabase>() else panic("IndexedDB opened no database")
  @database = opened
  store = opened.transaction(records).object_store(records)
  highest = await store.open_key_cursor(direction: :prev).finished()
  highest?.as<IDBCursor>()?.key?.as_number()?.to_int() else 0
}

// Each record is its own key, so no tab can write a lower one over it.
pub fn add(record: Int) {
  opened = @database else return
  transaction = opened.transaction(records, :readwrite, durability: :strict) catch _ { return }
  _ = transaction.object_store(records).put(true, record)

  // Otherwise it would wait for a turn that an unloading page never gets.
  transaction.commit()
}
