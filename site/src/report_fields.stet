// The fields that the forms for a report and for a taking share.
import widgets/combobox { Option, SearchableSelect }
import ./forms { Field }
import ./word_search { has_all_words }

// Each option is a room's id and name. `rooms` is none until they have come.
pub view RoomField(label: Str, placeholder: Str, rooms: List<Option>?, initial: Option? = none) {
  var typed = ""
  live matches = rooms.map(all => all.filter(room => has_all_words(room.label, @typed)))

  <label>
    {label}
    <SearchableSelect
      name="room_id"
      options={@matches}
      initial={initial}
      placeholder={placeholder}
      required
      on.search={@typed = value}
    />
  </label>
}

pub view HintField(example: Str) {
  <Field label="A hint for the next person" name="note" placeholder={example} autocomplete="off"/>
}
