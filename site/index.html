<!doctype html>
<html lang="en">
<head>
  <meta charset="utf-8">
  <meta name="viewport" content="width=device-width, initial-scale=1">
  <meta name="description" content="A board where Deaf editors confirm Libras signs region by region, and publish them with their variants.">
  <link rel="icon" href="icon.svg">
  <title>Community Sign Entry Board</title>
  %SCRIPTS%
  %STYLES%
</head>
<body></body>
</html>
