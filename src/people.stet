// Who a worker is, and where their notices go. None of this is part of their plans.
import json { Json }
import unicode

// `name` is spelled as the coordinator typed it.
pub data Person { name: Text, number: Text? = none, address: Text? = none }

pub Person is Json

pub fn Person.name_key(self) -> Text { unicode.name_key(@name) }
