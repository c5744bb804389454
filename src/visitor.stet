// Who a name stands for.
import json { Json }
import unicode

// Two names are the same visitor's if they have the same key.
pub type Visitor { pub readonly key: Text, pub readonly name: Text }

pub Visitor is Json

pub fn Visitor.new(name: Str) -> Visitor {
  Visitor { key: unicode.name_key(name), name: unicode.trim(name) }
}
