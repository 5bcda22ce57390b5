// The six teachers who had the soup.

pub table Who | title: Str | surname: Str | subject: Str {
  pomfret     | "Mrs"      | "Pomfret"    | "Head"
  okafor      | "Mr"       | "Okafor"     | "Games"
  lin         | "Dr"       | "Lin"        | "Science"
  quill       | "Ms"       | "Quill"      | "English"
  singh       | "Mr"       | "Singh"      | "Maths"
  tuttle      | "Miss"     | "Tuttle"     | "Music"
}

pub fn Who.full_name(self) -> Text { "{@title} {@surname}" }
