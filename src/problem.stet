// Why a call was refused.

pub type Problem = out_of_memory | no_room_for_table | in_use | not_allocated

pub Problem is Shown {
  fn text(self) -> Text {
    match self {
      :out_of_memory => "no free memory fits the request"
      :no_room_for_table => "no free gap is large enough for one of the allocator's tables"
      :in_use => "part of the area is in a block or one of the allocator's tables"
      :not_allocated => "no allocated pages start at that address"
    }
  }
}
