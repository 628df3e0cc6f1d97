import ./catalog { Catalog }

pub const sample_file: [u8] = embed "../test/sample.catalog"

pub fn sample() -> Catalog {
  catalog.parse(sample_file.utf8() else panic("the sample is UTF-8"))
}
