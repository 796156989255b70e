// The ways that the database turns down a request. It's still sound after any of them.

pub type Refusal =
  | no_database
  | folder_in_use
  | no_such_table(name: Text)
  | table_exists(name: Text)
  | in_the_way(file: Text)
  | blocked(name: Text, reasons: List<Text>)
  | locked(holder: Text)
  | backup_inside
  | another_sites_backup
  | no_saved_log
  | nothing_to_ship_to
  | saved_log_behind
  | saved_log_differs
  | left_out(files: List<Text>)
  | no_such_file(name: Text)
  | needs_backup(file: Text)
  | cannot_restore(file: Text, reason: Text, is_disk_error: Bool)
  | not_utf8
  | not_understood
  | not_begun(transaction: Text)
  | already_begun(transaction: Text)
  | not_ended(transaction: Text)

pub fn Refusal.message(self) -> Text {
  match self {
    :no_database => "there's no database in that folder: it has no log/checkpoint"
    :folder_in_use => "that folder already has a database, or files of one"
    :no_such_table(name) => "there's no table {name}"
    :table_exists(name) => "table {name} already exists"
    :in_the_way(file) => "{file} may hold rows that exist nowhere else, so move it away first"
    :blocked(name, reasons) => "table {name} is blocked: {reasons.join("; ")}"
    :locked(holder) => "that's locked by transaction {holder}"
    :backup_inside => "a backup can't go in the database's folder"
    :another_sites_backup => "that backup folder is another site's, so use a new one"
    :no_saved_log => "that folder has no saved log"
    :nothing_to_ship_to => "no backup has saved a log in that folder, so back up there first"
    :saved_log_behind => "a trim has discarded log that the folder lacks, so back up there first"
    :saved_log_differs => "that folder's saved log has changes that this log lacks, and may hold "
      + "rows that exist nowhere else, so use a new folder"
    :left_out(files) => "the backup lacks {files.join(", ")}"
    :no_such_file(name) => "there's no table or page file {name}"
    :needs_backup(file) => "can't restore {file}: the log alone isn't enough, and no copy was found"
    :cannot_restore(file, reason, _) => "can't restore {file}: {reason}"
    :not_utf8 => "that isn't UTF-8"
    :not_understood => "that isn't a statement"
    :not_begun(transaction) => "transaction {transaction} isn't running"
    :already_begun(transaction) => "transaction {transaction} is already running"
    :not_ended(transaction) => "the script didn't end transaction {transaction}"
  }
}
