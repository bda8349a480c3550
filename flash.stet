// What the store needs from a NAND flash device. chip.stet simulates one.

pub module

// A page's position on the device. Block b starts at address b * pages_per_block.
pub type Address = Size
pub type Block = Size

// page_size is in bytes.
pub data Geometry { page_size: Size, pages_per_block: Size, block_count: Size }
  where page_size > 0 and pages_per_block > 0 and block_count > 0

pub fn Geometry.page_count(self) -> Size { @pages_per_block * @block_count }

pub fn Geometry.block_of(self, address: Address) -> Block { address / @pages_per_block }

pub fn Geometry.start_of(self, block: Block) -> Address { block * @pages_per_block }

// Erasing sets every bit, and programming can only clear bits.
pub const erased_byte: u8 = 0xff

// A program or an erase that fails with this may have done all, some or none of its work.
pub data PowerLost {}

PowerLost is Shown {
  fn text(self) -> Text { "the flash lost power" }
}

// Tells one opening or format of a device from the others.
pub type Session = Int

// A driver must lock out other programs while any of its stores exists. The store can't detect a
// second one, even if they take turns. Both have their commits acknowledged, but erase each other's
// pages, so values are lost or wrong, and the flash may no longer open.
//
// A driver must also hide bad blocks, including those that fail later, behind a geometry that never
// changes. The store doesn't work around one. It comes back to that block after each opening, so in
// the end every write fails, however little is stored.
pub port Flash {
  geometry() readonly -> Geometry

  // Returns a number that this device hasn't given before, through any driver, even if it has no
  // power. A counter in memory will do, so long as it outlives every Store, and other programs are
  // locked out.
  //
  // These numbers are all that tells one device from another, so start the counter at
  // `clock.random_id(1 << 62)`. If two devices give the same one, a Store of either is accepted on
  // the other, and can erase what was committed there.
  begin_session() -> Session

  // Returns the number that the device gave last.
  session() readonly -> Session

  // Fills `bytes`, which is one page long.
  read(address: Address, edit bytes: [u8]) readonly fails PowerLost

  // Writes one whole page. After a block is erased, its pages can be programmed once each, in
  // order.
  program(address: Address, bytes: [u8]) fails PowerLost

  erase(block: Block) fails PowerLost
}
