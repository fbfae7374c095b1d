// Runs a trial between the headlines that editors wrote for one story.
