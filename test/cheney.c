// A copying collector that reads and writes heap images, as a student's would. It can be told to
// make one of the usual mistakes. It assumes a little-endian machine and a valid image.
//
//   cheney BEFORE AFTER [MISTAKE]
#include <stdint.h>
#include <stdio.h>
#include <stdlib.h>
#include <string.h>

struct preamble { char magic[8]; uint64_t base; uint32_t size, roots, free_ranges, padding_ranges; };
struct range { uint32_t start, size; };
#pragma pack(1)  // The mistake "no-rounding" leaves objects unaligned.
struct object { uint8_t signature, mark; uint16_t fields; uint32_t data_size; uint64_t field[]; };
#pragma pack()

static const uint64_t new_base = 0x200000000;
static const char *mistake = "";
static uint64_t old_base;
static char *from, *to;
static size_t used, capacity;

static int makes(const char *name) { return *mistake && strcmp(mistake, name) == 0; }

static void require(int condition, const char *what) {
  if (!condition) { fprintf(stderr, "cheney: can't %s\n", what); exit(2); }
}

static size_t size_of(const struct object *object) {
  size_t size = 8 + 8 * (size_t)object->fields + object->data_size;
  return makes("no-rounding") ? size : (size + 7) / 8 * 8;
}

static uint64_t forward(uint64_t address) {
  if (address == 0) return 0;
  struct object *old = (struct object *)(from + (address - old_base));
  uint64_t moved;
  if (old->signature != 0xB1) {  // The header has been replaced by a forwarding address, doubled.
    memcpy(&moved, old, 8);
    return makes("skip-seen") ? address : moved / 2;
  }

  size_t size = size_of(old);
  require(used + size <= capacity, "fit the survivors");
  struct object *copy = (struct object *)(to + used);
  memcpy(copy, old, makes("short-copy") ? size - (old->data_size % 8 ? 8 : 0) : size);
  if (makes("leave-marks")) copy->mark = 1;
  moved = new_base + used;
  used += size;
  uint64_t doubled = 2 * moved;  // An unaligned address could be mistaken for a header.
  if (!(makes("copy-leaves-again") && old->fields == 0)) memcpy(old, &doubled, 8);
  return moved;
}

int main(int count, char **arguments) {
  require(count >= 3, "run without BEFORE and AFTER");
  if (count > 3) mistake = arguments[3];

  struct preamble image;
  FILE *in = fopen(arguments[1], "rb");
  require(in && fread(&image, sizeof image, 1, in) == 1, "read the preamble");
  uint64_t *roots = malloc(8 * (size_t)image.roots + 1);
  old_base = image.base;
  capacity = image.size;
  from = malloc(capacity + 1);
  to = calloc(capacity + 1, 1);
  require(roots && from && to, "allocate");
  require(fread(roots, 8, image.roots, in) == image.roots, "read the roots");
  fseek(in, sizeof(struct range) * ((long)image.free_ranges + image.padding_ranges), SEEK_CUR);
  require(fread(from, 1, capacity, in) == capacity, "read the heap");

  for (uint32_t i = 0; i < image.roots; i++) roots[i] = forward(roots[i]);
  for (size_t scan = 0; scan < used; scan += size_of((struct object *)(to + scan))) {
    struct object *object = (struct object *)(to + scan);
    int fields = object->fields - makes("skip-last-field");
    for (int i = 0; i < fields; i++) object->field[i] = forward(object->field[i]);
  }

  struct range rest = {used, capacity - used};
  if (makes("lose-a-word")) rest.size -= 8;
  if (makes("free-a-word")) rest = (struct range){rest.start - 8, rest.size + 8};
  image.base = new_base;
  image.free_ranges = 1;
  image.padding_ranges = 0;

  FILE *out = fopen(arguments[2], "wb");
  require(out != NULL, "open the output");
  fwrite(&image, sizeof image, 1, out);
  fwrite(roots, 8, image.roots, out);
  fwrite(&rest, sizeof rest, 1, out);
  fwrite(to, 1, capacity, out);
  require(!ferror(out) && fclose(out) == 0, "write the output");
}
