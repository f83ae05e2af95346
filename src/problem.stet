// Why a call was refused.

pub type Problem = out_of_memory | no_room_for_table | in_use

pub Problem is Shown {
  fn text(self) -> Text {
    match self {
      :out_of_memory => "no free memory fits the request"
      :no_room_for_table => "no free gap is large enough for the allocator's table"
      :in_use => "part of the area is in a block"
    }
  }
}
