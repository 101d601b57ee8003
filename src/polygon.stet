// A walkable polygon, which is all or part of a room or a doorway.
import ./outline { Outline }
import ./placement { Placement }

pub type Floor = i32

// A door can be walked through like a room, but it isn't listed as somewhere to go.
pub type Kind = room | door

// A name leaves out the characters that separate it from other things in a drawing or a route.
pub type Name = Text where is_name(it)

fn is_name(text: Str) -> Bool {
  not text.is_empty() and text.char_list().all(character => {
    not (character is '/' | ':' | '#' | ','
      or character.is_space()
      or character.is_unsafe_to_print())
  })
}

pub data Polygon { kind: Kind, name: Name, floor: Floor, outline: Outline }

pub data OutOfRange { kind: Kind, name: Name, placement: Placement }

pub OutOfRange is Shown {
  fn text(self) -> Text { "{@kind.name} {@name} is out of range {@placement}" }
}

pub spec fn Polygon.is_carried_to(self, new: Polygon, placement: Placement) -> Bool {
  new.kind == @kind and new.name == @name and @outline.is_carried_to(new.outline, placement)
}

pub fn Polygon.placed(self, floor: Floor, placement: Placement) -> Polygon {
  claim if succeeds { result.floor == floor and @is_carried_to(result, placement) }

  outline = @outline.placed(placement) else fail OutOfRange { kind: @kind, name: @name, placement }
  Polygon { kind: @kind, name: @name, floor, outline }
}
