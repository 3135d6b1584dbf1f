// How the screens name handlers, in a list or as options to pick from.
import text_search
import widgets/combobox { Option }
import ../../src/crew { Handler }

// A handler comes with an address if a workmate has the same name (src/namesakes.stet).
pub fn with_address(name: Str, address: Text?) -> Text {
  if address is some(email) { "{name} ({email})" } else { name }
}

pub fn name_list(names: [Text]) -> Text {
  names.sorted_by(name => text_search.fold(name)).join(", ")
}

pub fn handler_list(handlers: [Handler], addresses: Map<Text, Text>) -> Text {
  name_list(handlers.map(it => with_address(it.name, addresses.get(it.id))))
}

pub fn handler_options(handlers: [Handler], addresses: Map<Text, Text>) -> List<Option> {
  handlers.map(it => Option { value: it.id, label: with_address(it.name, addresses.get(it.id)) })
}

// The options that match what has been typed, in alphabetical order.
pub fn matching(options: [Option], search: Str) -> List<Option> {
  options
    .filter(option => text_search.contains(option.label, search))
    .sorted_by(option => text_search.fold(option.label))
}
