// Where everything is in a backup's folder.

// A page file's copy has the file's own name, and is made as a draft beside that.
pub fn copy_of(backup: Path, name: Str) -> Path { "{backup}/{name}" }
pub fn draft_of(backup: Path, name: Str) -> Path { "{backup}/{name}.partial" }

// The saved log (src/shipped.stet). A folder's first is made as a draft too.
pub fn saved_log(backup: Path) -> Path { "{backup}/shipped" }
pub fn saved_log_draft(backup: Path) -> Path { "{backup}/shipped.partial" }

// The id of the site that the folder belongs to (src/site.stet). This isn't named as a site's own
// id is, or a backup into another database's folder could give that its id.
pub fn owner_path(backup: Path) -> Path { "{backup}/owner.id" }

// Which files the folder is meant for (src/scope.stet). It's outside shipped/, which may be lost.
pub fn scope_path(backup: Path) -> Path { "{backup}/scope" }
