// Eight words, which a processor with AVX-512 works on as one vector.

pub const lanes = 8

pub type Row = [u64; lanes]

pub const empty_row: Row = [0; lanes]
