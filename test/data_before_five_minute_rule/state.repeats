‚τΉ-ΡΤnηA“έδ)ιBu0!€|υ9Ηάμ―Oω