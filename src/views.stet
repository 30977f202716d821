// Which images show which objects and parts.
import ./numbers { Number }

// The file itself, which is the same through every hard or symbolic link to it.
pub data ImageId { device: Int, inode: Int }

pub type Views { images: Map<Number, Set<ImageId>> }

pub fn Views.new() -> Views { Views { images: Map() } }

pub spec fn Views.has_view(self, number: Number, image: ImageId) -> Bool {
  @images.get(number) is some(images) and images.has(image)
}

pub fn Views.count(self, number: Number) -> Int { @images.get(number)?.size else 0 }

// Whether `after` is `before` with this image among the views of these numbers, and counted once.
pub spec fn has_added(before: Views, after: Views, numbers: [Number], image: ImageId) -> Bool {
  every number: Number {
    is_new = numbers.has(number) and not before.has_view(number, image)
    after.count(number) == before.count(number) + Int(is_new) and every other: ImageId {
      after.has_view(number, other)
        == (before.has_view(number, other) or (is_new and other == image))
    }
  }
}

pub fn Views.add_all(edit self, numbers: [Number], image: ImageId) {
  claim has_added(old self, self, numbers, image)

  for at, number in numbers {
    invariant has_added(old self, self, numbers[..at], image)

    @images.get_or_insert(number, Set()).add(image)
  }
}
