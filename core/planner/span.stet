// Many short lists are kept end to end in one long one, to save allocating each. A Span picks one
// out.

pub data Span { start: u32, end: u32 } where start <= end

pub fn Span.new(start: Size, end: Size) -> Span { Span { start: u32(start), end: u32(end) } }

pub fn Span.size(self) -> Size { @end - @start }

pub fn Span.of<T>(self, items: [T]) -> [T] { items[@start..@end] }
