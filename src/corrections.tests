// Matching afresh the numbers that a correction affects.
import keys
import sql
import server/db
import server/scenarios
import server/test_db
import ./access
import ./scenes { Sent, add_site, is_refused, places, with_server }

with scenarios, Keys, keys.KeyChecks = scenes.fake_keys()

test "a correction reaches each number that it affects, wherever its pages end" {
  with_server(() => {
    leeds = add_site("Leeds")
    numbers: List<Text> = ["B", "A1", "A", "9", "A10", "Z"]
    _ = leeds.upload(numbers.map(number => Sent { key: number, number, scanned_at: none }))
    expect not is_refused("update {access.all_scans()} set review_reason = 'held'")
    page_size = each(1, 2, 5, 6)
    with db.Pool = db.new_pool(), db.Db = test_db.of_scene() {
      affected: sql.Rows<Affected> = "select number from tracking_number where number <> 'Z'"
      db.transaction(tx => rematch_all(edit tx, affected, page_size))
    }

    expect numbers.flat_map(number => places(number))
      == ["no_fit", "no_fit", "no_fit", "no_fit", "no_fit", "held"]
  })
}
