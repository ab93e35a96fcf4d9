test "reading ahead asks for each block of a page once" {
  wanted =
    List.filled_by(page_blocks, block => (block + Int(leads[block]) / block_size) % page_blocks)
  expect wanted.sorted() == List.filled_by(page_blocks, block => block)
}
