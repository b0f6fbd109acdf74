// Why a change to the record was refused, as she's told it.

pub table Refusal | message: Str {
  invalid         | "What you typed isn't valid, and wasn't saved."
  no_name         | "Give it a name."
  name_taken      | "That name is already in use."
  no_area         | "Choose at least one area where it can count."
  several_areas   | "A compulsory module belongs to exactly one area."
  circle          | "That would make a circle of requirements, so that none of those modules could come first."
  area_in_use     | "Some modules can count only in this area. Move or delete them first."
  gone            | "That has been deleted in the meantime."
  module_gone     | "A module that this form names has been deleted in another tab."
  area_gone       | "An area that this form names has been deleted in another tab."
  replaced        | "Your record has been replaced in another tab. Cancel, and look at it again."
  outdated        | "That has been changed in another tab. Cancel, and look at it again."
  leave_taken     | "That semester already has a leave. Choose it in the log to change it."
  before_start    | "That would put a result or a leave before your first semester."
  out_of_range    | "Semesters before Summer 1900 or after Summer 2200 can't be saved."
  passed_twice    | "This module has already been passed."
  after_pass      | "That would put an entry for this module after the semester in which it was passed."
  no_tries_left   | "This module has no attempt left. If you were granted another, raise its limit under Rules."
  unplannable     | "An exam can be planned only from the present semester to 20 ahead."
  not_planned     | "That exam is no longer in your plan."
}
