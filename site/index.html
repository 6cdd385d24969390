<!doctype html>
<html lang="en">
<head>
  <meta charset="utf-8">
  <meta name="viewport" content="width=device-width, initial-scale=1">
  <title>Calligraphy Line Planner</title>
  <meta name="description" content="Breaks a text in Arabic script into equal lines for a handwritten panel, and prints a full-size ruling guide.">
  %SCRIPTS%
  %STYLES%
</head>
<body></body>
</html>
