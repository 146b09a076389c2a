// Saves the four files. Each is written and synced on a core of its own, since most of a run is
// spent waiting for the disk.
import cores
import file_changes { PendingFile, SaveOptions }
import io
import system { Disk, FileId }
import ./current_table { Table }
import ./grid { Grid }
import ./reports
import ./table_file
import ./top_speed

// The largest comes first, so that it's started first.
table Output | file_name: Str {
  entries    | "table.csv"
  efficiency | "efficiency.csv"
  top_speeds | "top_speed.csv"
  controller | "table.bin"
}

pub data WouldOverwriteDesign { file_name: Text }

// A new file gets the usual permissions.
const save_options = SaveOptions { mode: 0o666 }

fn write(output: Output, table: Table, add: fn([u8]) fails io.Error) {
  match output {
    :entries => reports.entries(table, add)
    :efficiency => reports.efficiency_map(table, add)
    :top_speeds => add(reports.top_speeds(table, top_speed.curve(Grid(table.design))))
    :controller => add(table_file.encode(table))
  }
}

// Returns once the contents are durable. These calls block their core, where io's would start
// another thread and copy the pieces into a buffer.
fn write_and_sync(output: Output, table: Table, file: FileId, name: Path) {
  var size: Size = 0
  write(output, table, piece => {
    if Disk.write_at(file, size, piece) is :failed(reason) { fail io.error(name, reason) }
    size += piece.size
  })

  if Disk.sync(file, true) is :failed(reason) { fail io.error(name, reason) }
}

// The files are in Output's order.
fn write_all(table: Table, path: Path, files: [FileId; 4]) {
  _ = cores.map(Output.all, output => {
    write_and_sync(output, table, files[Int(output)], "{path}/{output.file_name}")
  })
}

fn with_draft(folder: io.Folder, output: Output, work: fn(PendingFile) fails io.Error) {
  file_changes.with_uncommitted_file_in(folder, output.file_name, save_options, work)
}

// The folder has to exist.
pub fn save(table: Table, path: Path, design_file: Path) {
  // A run that can't write one file replaces none.
  claim before PendingFile.commit_unsynced(_) { write_all returned _ }

  // The path may lead somewhere else at any moment. So it's opened once, and whatever locks or
  // writes goes through that handle.
  claim io.Folder.open_to_edit.calls.size <= 1
  claim never uses files except [
    io.is_same_file,
    io.Folder.open_to_edit,
    io.Folder.lock,
    io.Folder.sync,
    file_changes.with_uncommitted_file_in,
    file_changes.PendingFile.commit_unsynced,
    write_and_sync,
  ]

  for output in Output.all {
    if io.is_same_file("{path}/{output.file_name}", design_file) {
      fail WouldOverwriteDesign { file_name: output.file_name }
    }
  }

  folder = io.Folder.open_to_edit(path)

  // Two runs at once would otherwise leave some files from each.
  _lock = folder.lock()
  with_draft(folder, :entries, entries => {
    with_draft(folder, :efficiency, efficiency => {
      with_draft(folder, :top_speeds, top_speeds => {
        with_draft(folder, :controller, controller => {
          write_all(table, path, [entries.file, efficiency.file, top_speeds.file, controller.file])
          entries.commit_unsynced()
          efficiency.commit_unsynced()
          top_speeds.commit_unsynced()

          // The controller's file is replaced only when the reports' names are durable, so neither
          // a failure nor a power cut leaves it without them.
          folder.sync()
          controller.commit_unsynced()
          folder.sync()
        })
      })
    })
  })
}
