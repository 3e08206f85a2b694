// Looks for lists that an earlier hole has left in a folder.
import io
import ./list_files
import ./lists { ListId }
import ./sheet_file { path_of, sheet_name }

// A new hole mustn't replace the lists, since they may be the last record of an earlier one's bags.
pub data EarlierLists {}

pub EarlierLists is Shown {
  fn text(self) -> Text {
    "the folder has an earlier hole's lists. Move them away, or quit and put its {sheet_name} back."
  }
}

// Whether this one file was found to be missing, or to have nothing but its headings.
spec fn had_no_rows(folder: Path, name: Str, list: ListId) -> Bool {
  (any io.exists(path) returned false { identical(path, path_of(folder, name)) })
    or any io.read_text(path, _) returned text {
      identical(path, path_of(folder, name)) and lists.has_no_entries(text, list)
    }
}

// Whether that was found of every list that a hole could have left in the folder.
pub spec fn was_folder_clear(folder: Path) -> Bool {
  had_no_rows(folder, "cutting-list.csv", :cutting)
    and had_no_rows(folder, "dispatch-list.csv", :dispatch)
    and any io.list_names(listed) returned names {
      identical(listed, folder) and every name in names {
        if list_files.shipment_named(name) is some(number) {
          had_no_rows(folder, "shipment-{number}.csv", :shipment(number))
        }
      }
    }
}

// A list that can't be read may hold anything, so it counts as used.
fn is_used(folder: Path, list: ListId) -> Bool {
  claim result or had_no_rows(folder, list_files.name_of(list), list)

  path = path_of(folder, list_files.name_of(list))
  (io.exists(path) and not lists.has_no_entries(io.read_text(path), list)) catch _ { true }
}

pub fn has_used_lists(folder: Path) -> Bool {
  claim result or was_folder_clear(folder)

  // With no sheet, only the folder can say which shipments there were.
  names = io.list_names(folder) catch _ { return true }
  possible = lists.with_shipments(names.filter_map(name => list_files.shipment_named(name)))
  for at, list in possible {
    invariant every earlier in possible[..at] {
      had_no_rows(folder, list_files.name_of(earlier), earlier)
    }

    if is_used(folder, list) { return true }
  }

  false
}
