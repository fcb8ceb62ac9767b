# `sh record_pid.sh ARGUMENT...` runs the program with its process ID in the file `pid`, so that a
# step can look at it in /proc.
echo $$ > pid
exec "$PROGRAM" "$@"
