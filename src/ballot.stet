// A ballot is one decision on how bins will be shared, usually for a season.

pub type Title = Text
  where not it.is_blank() and it.char_count() <= 80, "Enter a name of up to 80 characters."

pub data Ballot { title: Title }
