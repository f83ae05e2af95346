// What each stretch of memory is being used for.
import ./area { Area }

// Whatever doesn't outlive startup is free after reclaiming.
pub table Usage | outlives_startup: Bool {
  free          | false
  temporary     | false  // The firmware's data, which the kernel may still read.
  reserved      | true
  permanent     | true   // Blocks that the kernel keeps.
  startup       | false  // Blocks that the kernel needs only while it starts.
  span_table    | false  // The table of these spans.
  directory     | true   // The page allocator's byte for each page that its index lists.
}

// A stretch of memory that's all used in one way.
pub data Span { area: Area, usage: Usage }
