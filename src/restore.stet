// Brings pages back from a backup. Unlike salvage, it never gives anything up.
import io
import ./backup { Backup }
import ./home { Home }
import ./page_file { Shape }
import ./store

pub type Done = created(Shape)

pub fn restore(path: Path, backup: Backup) -> Done {
  io.make_folders(path)
  home = Home.at(path)
  _lock = store.lock_folder(home.open())
  if not store.is_vacant(home) { fail backup.not_latest() }
  store.fill(home, backup.header.shape, number => backup.page(number))
  :created(backup.header.shape)
}
