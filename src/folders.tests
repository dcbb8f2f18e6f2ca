import system { FakeDisk }
import ./failures { for_each_failure }

fn disk_with_shop() -> FakeDisk {
  var disk = FakeDisk.new()
  for path in ["/shop/src/cart.c", "/shop/private/key", "/shop-old/src/cart.c"] {
    disk.write_file(path, [])
  }

  disk
}

with Fs, Disk, FileInfo, FileControl = disk_with_shop()

const unscanned = FileId { device: 0, inode: -1 }

fn id_at(path: Path) -> FileId {
  id_of(file_details.metadata(path, true) else panic("the test made this file"))
}

test "the folder and its contents are known by identity alone" {
  shop = Folder.scan("/shop")
  expect shop.locate(id_at("/shop"), :unknown) == :at("")
  expect shop.locate(id_at("/shop/src/cart.c"), :unknown) == :at("src/cart.c")
}

test "a sibling with a similar name doesn't count" {
  path = each("/shop-old/src/cart.c", "/shop2", "/shop (deleted)", "/sho", "/", "/old/shop/a")
  name = each(Name.current(path), Name.deleted(path))
  expect Folder.scan("/shop").locate(id_at("/shop-old/src/cart.c"), name) is none
}

test "a file is recognized after the folder is renamed" {
  shop = Folder.scan("/shop")
  io.rename("/shop", "/store")
  expect shop.locate(id_at("/store/src/cart.c"), :current("/store/src/cart.c"))
    == :also_named("src/cart.c", "/store/src/cart.c")
}

test "a file that the scan couldn't see is found by its name" {
  shop = Folder.scan("/shop")
  expect shop.locate(unscanned, :current("/shop/new")) == :at("new")
  expect shop.locate(unscanned, :deleted("/shop/src/gone")) == :deleted_from("src/gone")
}

test "a link to the folder is followed, but a link out of it isn't" {
  file_details.make_symlink("/shop", "/alias")
  file_details.make_symlink("/shop-old", "/shop/previous")
  shop = Folder.scan("/alias")
  expect shop.path == "/shop"
  expect shop.locate(id_at("/shop-old"), :unknown) is none
  expect shop.locate(id_at("/shop-old/src/cart.c"), :unknown) is none
}

test "a part that can't be read is noted, and the rest is scanned" {
  file_details.chmod("/shop/private", 0)
  shop = Folder.scan("/shop")
  expect shop.unreadable == [Unreadable { path: "private", reason: :denied }]
  expect shop.locate(id_at("/shop/src/cart.c"), :unknown) == :at("src/cart.c")
}

test "whichever call fails, a scan knows every file or says that it doesn't" {
  paths = ["/shop", "/shop/src", "/shop/src/cart.c", "/shop/private", "/shop/private/key"]
  files = paths.map(path => id_at(system.any_path(path)))
  for_each_failure(lengths: [1], min_calls: paths.size, () => {
    shop = Folder.scan("/shop") catch _ { return }
    if shop.unreadable.is_empty() {
      expect files.all(file => shop.locate(file, :unknown) is not none)
    }
  })
}

expect path_below("/", "/etc/hosts") == "etc/hosts"
