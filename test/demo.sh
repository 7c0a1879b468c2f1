#!/bin/sh
# Downloads the demo's piano with the demo's client, and then repairs a damaged copy.
set -e
demo=$(dirname "$0")/../demo

python3 "$demo/make_piano.py" piano
mkfifo output
"$PROGRAM" --listen "127.0.0.1:$PORT" --piano piano --piece-bytes 8192 >output &
server=$!
trap 'kill $server' EXIT
exec 3<output
read -r _ready <&3

python3 "$demo/fetch.py" "127.0.0.1:$PORT" copy 61-3 >events
diff -r piano copy

# A beginning is 2 pieces, and the spread has 13. By the time that a report is answered, the other 7
# pieces in the client's window have arrived too.
diff - events <<END
$(((2 + 7) * 8192)) bytes: 61-3 plays 59-2
$(((13 * 2 + 7) * 8192)) bytes: every note sounds
$(((14 * 2 + 7) * 8192)) bytes: 61-3 plays 61-3
16907616 bytes: complete
END

# Each file has 64,044 bytes, of which 16,384 are its beginning.
rm copy/21-1.wav
truncate -s 60000 copy/22-1.wav
printf damage | dd of=copy/23-1.wav bs=1 seek=100 conv=notrunc 2>/dev/null
printf damage | dd of=copy/24-1.wav bs=1 seek=50000 conv=notrunc 2>/dev/null
printf damage >>copy/25-1.wav
python3 "$demo/fetch.py" "127.0.0.1:$PORT" copy 24-1 >events
diff -r piano copy
diff - events <<END
0 bytes: 24-1 plays 24-1
0 bytes: every note sounds
$((64044 + (64044 - 7 * 8192) + 64044 + (64044 - 16384))) bytes: complete
END
