// Prints the offset of each byte of a bookmark's field, so that a script can damage it by name.
#include <stdio.h>
#include <string.h>
#include "braille.h"

#define FIELD(name) {#name, offsetof(braille_Bookmark, name), sizeof (braille_Bookmark){0}.name}

static const struct { const char *name; size_t offset, size; } fields[] = {
  {"whole", 0, sizeof(braille_Bookmark)},
  FIELD(number), FIELD(layout.width), FIELD(layout.height),
  FIELD(start.place), FIELD(start.style), FIELD(start.context), FIELD(to),
};

int main(int argc, char **argv) {
  for (size_t index = 0; argc == 2 && index < sizeof fields / sizeof *fields; index++) {
    if (strcmp(fields[index].name, argv[1]) != 0) continue;
    for (size_t at = 0; at < fields[index].size; at++) printf("%zu\n", fields[index].offset + at);
    return 0;
  }
  fputs("usage: bookmark-bytes FIELD\n", stderr);
  return 1;
}
