# A helper for the scripts beside it, which set bytes_per_second.

# Fills a track with one byte: sound FILE BYTE START_SECOND SECONDS
sound() {
  head -c $(($4 * bytes_per_second)) /dev/zero | tr '\0' "$2" > part
  dd if=part of="$1" bs=$bytes_per_second seek="$3" conv=notrunc 2> /dev/null
}
