// The part of a link, after its #, that holds a cabin.
import codec
import json { Json }
import ./shelf { Name, name_from }

pub const prefix = "cabin="

// It has no par, which couldn't be trusted. As JSON, it can't be read if any of its end is lost.
pub data Parcel { name: Text, drawing: Text }
Parcel is Json { is_saved = true }

pub fn fragment_for(name: Str, drawing: Str) -> Text {
  prefix + codec.base64_url(json.encode(Parcel { name, drawing }))
}

// It's none if the link can't be read. Whether the drawing is a cabin is still to be checked.
pub fn unpack(fragment: Str) -> (Name, Text)? {
  bytes = try codec.from_base64(try fragment.strip_prefix(prefix))
  parcel = try json.try_decode<Parcel>(try bytes.utf8())
  (try name_from(parcel.name), parcel.drawing)
}
