// Why a comment can't be repaired.

import json { Json }

pub type Refusal = splits_entry | changes_section | unwritable_name | breaks_rule | outside_comment

pub Refusal is Json

Refusal is Shown {
  fn text(self) -> Text {
    match self {
      :splits_entry => "an entry with several names would have to be split"
      :changes_section => "an entry would have to change section"
      :unwritable_name => "a name can't be written so that it reads back"
      :breaks_rule => "the repaired comment would be misread"
      :outside_comment => "the repair could write outside the comment"
    }
  }
}
