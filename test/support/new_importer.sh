# Makes an empty folder into a project that imports the package as README.md says, without trusting
# it. Run this from the package's folder, and then write the project's src/main.stet.
set -e
package=$PWD
cd "$1"
mkdir src
head -n 1 "$package/package.stet" > package.stet
stet add "$package" acme/pseudolog > /dev/null
echo "  may use Clock, Log, Random, tasks" >> package.stet
