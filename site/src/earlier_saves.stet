// Earlier versions saved under the same keys, but in the area `:local`. Their grades still count,
// and so does their afternoon until there's something on the shelf.
part of saves

live earlier_record = storage.slot(record_key, Record {}, area: :local)

fn earlier_stars(weekday: Weekday) -> Int { @earlier_record.value.stars.get(weekday) else 0 }

fn earlier_afternoon() -> Text? { Storage.get(:local, shelf_key) }

fn erase_earlier_afternoon() { _ = Storage.set(:local, shelf_key, none) }
