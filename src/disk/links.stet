// Follows links to the rules file, so that they can share its record.
part of disk

// Returns the folder and the name of the file that this one finally leads to, which may have gone.
// A link to anything but a file, such as /dev/stdin to a pipe, isn't followed.
pub fn follow_links(folder: Str, name: Str) -> (Text, Text) {
  link = system.any_path(path_from(folder, name))
  if io.stat_no_follow(link)?.kind is not some(:link) { return (folder, name) }

  // This ends, since `stat` fails for links that go round in a circle.
  if io.stat(link) is some(found) and found.kind is not :file { return (folder, name) }
  target = path_from(folder, system.decode_file_name(file_details.link_target(link)))
  (above, last) = Folder.at(target).parent_and_name() else fail io.error(link, :is_folder)
  follow_links(above.text(), last)
}

// Returns a relative path from one folder to another. It has no links in it, so each `..` is true.
pub fn way_between(from: Str, to: Str) -> Text {
  if from == to { return "." }
  (start, end) = (real_names(from), real_names(to))
  var shared_size = 0
  while start.get(shared_size) is some(name) and end.get(shared_size) == name { shared_size += 1 }
  path_from(".", "../".repeat(start.size - shared_size) + end[shared_size..].join("/"))
}

fn real_names(folder: Str) -> List<Text> {
  io.real_path(system.any_path(folder)).split('/').filter(name => name != "").map(name => copy name)
}
