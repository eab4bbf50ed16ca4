// Backs up a stopped server's folder as README.md says, and starts on nothing but that copy.
import io
import ./driver { check, day_of_2025 }

fn copy_folder(from: Path, to: Path) {
  io.make_folders(to)
  for entry in io.walk(from, _ => true) {
    target = to.inside(entry.name) else panic("it's a name inside the folder")
    if entry.stat.kind is :folder {
      io.make_folders(target)
    } else {
      io.copy_file(entry.path, target)
    }
  }
}

fn main() {
  var server = driver.start()
  var office = driver.log_in()
  meter = office.add_meter(office.add_site(0), 1)
  bill = office.add_bill(meter, day_of_2025(0), day_of_2025(364), 36_500, "scan")
  office.close(2025, office.manifest(2025))
  manifest = office.manifest(2025)
  driver.stop(server)

  copy_folder("data", "backup")
  io.remove_tree("data")
  io.rename("backup", "data")

  server = driver.start()
  office = driver.log_in()
  check(office.manifest(2025) == manifest, "the manifest has the bytes that it had")
  check(office.download(bill) == "scan".bytes, "the scan has the bytes that it had")
  check(office.answer("DELETE", "/bills/{bill}") == "409 cited", "the bill is still cited")
  driver.stop(server)
}
