# groupvarint

Stores each u32 in one to four bytes, and keeps the lengths apart from the data, so that four values decode with one shuffle.
