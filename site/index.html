<!doctype html>
<html lang="en">
<head>
  <meta charset="utf-8">
  <meta name="viewport" content="width=device-width, initial-scale=1">
  <title>Onethread: from a drawing to a quilting path</title>
  <meta name="description" content="Turn line art into one continuous stitching path for a longarm quilting machine.">
  %SCRIPTS%
  %STYLES%
</head>
<body></body>
</html>
