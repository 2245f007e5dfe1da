#!/bin/sh
# Starts the built server, opens its first screen in Chromium, and saves a picture in tmp/frames.png.
# It fails on a 500, or if the page is blank, or logs or throws an error.
# It's skipped if Chromium doesn't start. To have it fail instead, as in CI, remove --skip-without-chromium.

# screenshots.mjs removes Chromium's profile as soon as it has stopped Chromium. On a busy machine
# Chromium's helper processes are still writing there, and the removal fails with ENOTEMPTY. So this
# gives Chromium another profile, in the folder that `stet test` makes for this script and later removes.
if chromium=$(command -v chromium); then
  mkdir launcher || exit
  cat >launcher/chromium <<END
#!/bin/sh
for argument do
  shift
  case \$argument in --user-data-dir=*) argument="--user-data-dir=$PWD/profile" ;; esac
  set -- "\$@" "\$argument"
done
exec "$chromium" "\$@"
END
  chmod +x launcher/chromium
  PATH=$PWD/launcher:$PATH
fi

cd "$(dirname "$0")/.." || exit
exec node "$STET_ROOT/web/browser/screenshots.mjs" --skip-without-chromium "$PROGRAM" tmp/frames.png
