# Copy Desk Before Deadline

An HTTP service that feeds stories to a student newspaper's editors so that whole pages close on time, and names the pages to give up early.
