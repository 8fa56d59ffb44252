<!doctype html>
<html lang="en">
<head>
  <meta charset="utf-8">
  <meta name="viewport" content="width=device-width, initial-scale=1">
  <meta name="description" content="Follow rays through a lens into blur, and test six sayings about depth of field.">
  <title>What Stays in Focus</title>
  %SCRIPTS%
  %STYLES%
</head>
<body></body>
</html>
