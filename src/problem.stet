// Why a call was refused.

pub type Problem = no_room_for_table

pub Problem is Shown {
  fn text(self) -> Text {
    match self {
      :no_room_for_table => "no free gap is large enough for the allocator's table"
    }
  }
}
