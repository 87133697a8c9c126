// Linked into the embosser with --wrap=fread, this runs the command $MEDDLING just before the read
// whose number is $AT_READ, so that a test can change a file at any point of a run.
#include <stdio.h>
#include <stdlib.h>

size_t __real_fread(void *into, size_t size, size_t count, FILE *file);

size_t __wrap_fread(void *into, size_t size, size_t count, FILE *file) {
  static int reads;
  if (++reads == atoi(getenv("AT_READ")) && system(getenv("MEDDLING")) != 0) abort();
  return __real_fread(into, size, count, file);
}
