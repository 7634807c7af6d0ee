// These files only build in the project that setup.sh makes. This one has stet skip them here.
stet 55
